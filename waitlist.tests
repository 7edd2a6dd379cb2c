import ./fixtures { ann, at, bob, camera, report, screen }

test "a keyframe answers its own stream's viewers, and closing carries the rest" {
  var waitlist = Waitlist()
  waitlist.add(camera, ann, at(0))
  waitlist.add(screen, ann, at(10))
  waitlist.add(camera, bob, at(20))
  expect waitlist.waiting() == 3 and waitlist.waiting_on(camera) == 2

  expect waitlist.answer(camera, at(50))
    == [report(camera, ann, :answered, 50ms), report(camera, bob, :answered, 30ms)]
  expect waitlist.answer(camera, at(60)) == []
  expect waitlist.waiting() == 1 and waitlist.waiting_on(camera) == 0
  expect waitlist.totals == Totals { received: 3, answered: 2 }
  expect waitlist.close(at(70)) == [report(screen, ann, :carried, 60ms)]
}

test "a viewer who asks again is still one viewer, waiting since the first ask" {
  var waitlist = Waitlist()
  for ms in [0, 10, 20] { waitlist.add(camera, ann, at(ms)) }
  expect waitlist.waiting() == 1
  expect waitlist.totals == Totals { received: 1, repeats: 2 }
  expect waitlist.answer(camera, at(50)) == [report(camera, ann, :answered, 50ms, repeats: 2)]

  // After the answer, an ask is a new request.
  waitlist.add(camera, ann, at(60))
  expect waitlist.close(at(70)) == [report(camera, ann, :carried, 10ms)]
}

test "a viewer who leaves is dropped from every stream, and nobody else is" {
  var waitlist = Waitlist()
  waitlist.add(camera, ann, at(0))
  waitlist.add(screen, ann, at(10))
  waitlist.add(camera, bob, at(20))

  expect waitlist.drop_viewer(ann, at(50))
    == [report(camera, ann, :dropped, 50ms), report(screen, ann, :dropped, 40ms)]
  expect waitlist.drop_viewer(ann, at(60)) == []
  expect waitlist.totals == Totals { received: 3, dropped: 2 }
  expect waitlist.close(at(70)) == [report(camera, bob, :carried, 50ms)]
}

test "a request is never both answered and dropped" {
  var waitlist = Waitlist()
  waitlist.add(camera, ann, at(0))
  waitlist.add(camera, bob, at(0))
  expect waitlist.drop_viewer(ann, at(10)) == [report(camera, ann, :dropped, 10ms)]
  expect waitlist.answer(camera, at(20)) == [report(camera, bob, :answered, 20ms)]
  expect waitlist.drop_viewer(bob, at(30)) == []
  expect waitlist.close(at(40)) == []
}
