// Appraises the same readings in different orders.
import /coffee { Advice, appraise }
import /src/compiler { compile }
import /src/fixtures { sample_of }
import ./wet_lots { mirador, plan_at }

test "a sample gets one plan and one advice, in all 24 orders of its defects" {
  var unread: List<(Str, Int, Int)> = [
    ("insect", 26, 4_940),
    ("shell", 18, 1_080),
    ("sour", 2, 360),
    ("immature", 58, 6_960),
  ]
  defects = List.filled_by(4, _ => unread.remove(each(0..unread.size)))
  sample = sample_of([(17, 0), (15, 336_660), (14, 0), (0, 0)], defects)
  appraisal = appraise(compile(mirador), sample, 500_000, 1_210_000)
  expect appraisal.advice == Advice { upgrade: 1, gain: 3_347 }

  plan = plan_at(appraisal, 1)
  expect plan.pick_out.map(out => out.name) == defects.map(defect => copy defect.0)
  expect plan.pick_out.sorted_by(out => out.name).map(out => out.count) == [0, 0, 13, 2]
  expect plan.quote.payment == 11_213_347
}
