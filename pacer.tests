import ./fixtures { at, camera, screen }

test "a stream is refused until its interval has ended, to the microsecond" {
  var pacer = Pacer(100ms)
  expect pacer.try_send(camera)
  expect not pacer.try_send(camera)

  pacer.advance(at(100) - 1us)
  expect pacer.close_ended() is none
  expect not pacer.try_send(camera)

  pacer.advance(at(100))
  expect pacer.close_ended() == camera
  expect pacer.try_send(camera)
}

test "each stream has its own interval, and they end oldest first" {
  var pacer = Pacer(100ms)
  expect pacer.next_end() is none
  expect pacer.try_send(screen)
  pacer.advance(at(30))
  expect pacer.try_send(camera)
  expect pacer.next_end() == at(100)

  pacer.advance(at(500))
  expect pacer.close_ended() == screen
  expect pacer.next_end() == at(130)
  expect pacer.close_ended() == camera
  expect pacer.close_ended() is none
}

test "an interval isn't cut short by the end of the clock's range" {
  var pacer = Pacer(100ms)
  pacer.advance(MonotonicTime.distant_future() - 1ms)
  expect pacer.try_send(camera)
  pacer.advance(MonotonicTime.distant_future())
  expect pacer.close_ended() is none
}
