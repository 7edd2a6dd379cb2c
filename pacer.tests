import ./fixtures { at, camera, screen }

test "a stream is refused until its interval has ended, to the microsecond" {
  var pacer = Pacer(100ms)
  expect pacer.try_send(camera)
  expect not pacer.try_send(camera)

  pacer.advance(at(100) - 1us)
  expect pacer.close_ended() is none
  expect not pacer.try_send(camera)

  pacer.advance(at(100))
  expect pacer.close_ended() == (camera, 100ms)
  expect pacer.try_send(camera)
}

test "each stream has its own interval, and they end oldest first" {
  var pacer = Pacer(100ms)
  expect pacer.next_end() is none
  expect pacer.try_send(screen)
  pacer.advance(at(30))
  expect pacer.try_send(camera)
  expect pacer.next_end() == at(100)

  pacer.advance(at(500))
  expect pacer.close_ended() == (screen, 100ms)
  expect pacer.next_end() == at(130)
  expect pacer.close_ended() == (camera, 100ms)
  expect pacer.close_ended() is none
}

test "an interval isn't cut short by the end of the clock's range" {
  var pacer = Pacer(100ms)
  pacer.advance(MonotonicTime.distant_future() - 1ms)
  expect pacer.try_send(camera)
  pacer.advance(MonotonicTime.distant_future())
  expect pacer.close_ended() is none
}

test "a flexible gap ends after later ones that are shorter" {
  var pacer = Pacer(100ms)
  expect pacer.try_send(screen, flexible_length: 400ms)
  expect pacer.try_send(camera)
  expect pacer.next_end() == at(100)

  pacer.advance(at(400) - 1us)
  expect pacer.close_ended() == (camera, 100ms)
  expect pacer.close_ended() is none
  expect not pacer.try_send(screen)
  expect pacer.next_end() == at(400)
}

test "gaps that end together close in the order in which they were opened" {
  var pacer = Pacer(100ms)
  expect pacer.try_send(StreamId("z"), flexible_length: 200ms)
  pacer.advance(at(100))
  expect pacer.try_send(StreamId("y"))
  expect pacer.try_send(StreamId("x"), flexible_length: 800ms)
  expect pacer.try_send(StreamId("w"))
  pacer.cut_short(StreamId("x"))

  pacer.advance(at(200))
  for name in ["z", "y", "x", "w"] { expect pacer.close_ended()?.0 == StreamId(name) }
}

test "cutting a gap short leaves what remains of one interval, to the microsecond" {
  var pacer = Pacer(100ms)
  expect pacer.try_send(camera, flexible_length: 400ms)
  expect pacer.try_send(screen, flexible_length: 400ms)

  pacer.advance(at(100) - 1us)
  pacer.cut_short(camera)
  expect not pacer.try_send(camera)
  expect pacer.next_end() == at(100)

  pacer.advance(at(100))
  pacer.cut_short(screen)
  expect pacer.try_send(screen)
}
