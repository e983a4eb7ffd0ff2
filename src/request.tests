import ./helpers/histories { played }

fn waits_of(is_blocking: Bool, steps: [(Action, Minute)]) -> List<Text> {
  request =
    played(clock.start_of(0), is_blocking, steps.map(step => (step.0, clock.start_of(step.1))))
  request.waits(99).map(wait => "{wait.side.name} {wait.from}-{wait.until}")
}

test "a blocking request passes from one clock to the other until it's accepted" {
  expect waits_of(true, [(:answer, 10), (:reopen, 25), (:answer, 30), (:accept, 32)])
    == ["client 0-10", "studio 10-25", "client 25-30", "studio 30-32"]
}

test "if work hasn't stopped, only the unread answer runs a clock" {
  expect waits_of(false, [(:answer, 10)]) == ["studio 10-99"]
}

test "the client's clock runs from when work stops until it resumes or the request is withdrawn" {
  expect waits_of(false, [(:stop_work, 40), (each(Action.resume_work, Action.withdraw), 50)])
    == ["client 40-50"]
}

test "a turn begins when the request changes hands" {
  steps = [(Action.stop_work, 1), (:answer, 2), (:answer, 3)].map(
    step => (step.0, clock.start_of(step.1))
  )
  expect played(clock.start_of(0), false, steps[..1]).turn_began() == clock.start_of(0)
  expect played(clock.start_of(0), false, steps).turn_began() == clock.start_of(2)
}

test "a step that was saved with too early a time counts only from the step before it" {
  expect waits_of(false, [(:stop_work, -50)]) == ["client 0-99"]
}

test "no clock runs ahead of the time, even towards a step that was dated by a fast clock" {
  request = played(clock.start_of(0), true, [(:answer, clock.start_of(300))])
  expect Side.all.map(side => clock.minutes_held(request.waits(99), side, 0)) == [99, 0]
}
