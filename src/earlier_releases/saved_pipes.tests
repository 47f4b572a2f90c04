test "a dig that the first release saved stays with the pipe's homeowner" {
  var pipe = agreed_pipe([5, 36, 44])
  pipe.open_trench(10)
  Repair { feet, defects, agreement: agreed, at, .. } =
    pipe.finish(Stretch { from: 36, to: 45 }, Terms { gap: 10, rate: 185 }, Moment.epoch())
  saved = PipeV1 {
    details: pipe.details,
    defects: pipe.defects,
    defects_found: 3,
    answers: pipe.answers,
    stage: :open,
    repairs: [RepairV1 { feet, defects, agreement: agreed, at }],
  }

  expect Pipe.upgrade(saved) == Pipe { ..pipe, moves: 0 }
}
