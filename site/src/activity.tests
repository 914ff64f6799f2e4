import ./testing/samples { cell }

test "a stroke that has cleared the par says so, unless some of it was refused" {
  refusal = Objection { subject: :piano, obstacle: :wall, in_the_way: [] }
  stroke = Stroke { from: cell("D1"), phase: :dragged }
  (refused, late) = (
    Activity.stroke(Stroke { ..stroke, trouble: :refused(refusal) }),
    Activity.stroke(Stroke { ..stroke, trouble: :changed_elsewhere }),
  )

  expect [Activity.stroke(stroke), late, refused].map(it => it.ended(true).remark())
    == [Remark.par_cleared, :par_cleared, :refused(refusal)]
  expect [Activity.stroke(stroke), late, refused].map(it => it.ended(false).remark())
    == [Remark.instructions, :changed_elsewhere, :refused(refusal)]
}
