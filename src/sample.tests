import ./fixtures { january }
import ./production { Production }
import ./schedule { Schedule }

test "the sample has one clash, which puts only its last episode at risk" {
  production = Production(drama(january(11)))
  worked_out = Schedule(production, january(11))
  expect worked_out.clashes.map(clash => clash.explain(subjects(), worked_out.order))
    == ["3-2 needs Ji-woo's hair long, but it's fringe cut for good in 2-4"]
  expect worked_out.outlooks.map(outlook => outlook.is_at_risk()) == [false, false, true]
  expect worked_out.days.map(day => day.timetable.length) == [465, 550, 440, 335, 190]
}
