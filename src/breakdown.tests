import csv
import ./fixtures { january, plan_of, scene_on }
import ./sample

test "a breakdown has the headings, and then every scene in story order" {
  written = text(Production(sample.drama(january(9))))
  expect written.bytes.starts_with([0xef, 0xbb, 0xbf, 'E'])
  lines = written.lines()  // This leaves out the mark.
  expect lines.size == 16 and lines[15].starts_with("3,5,")
  expect lines[0] == "Episode,Scene,Title,Location,Minutes,Ji-woo's hair,Min-jun's face,Café window"
  expect lines[1] == "1,1,Opening up,Café,90,long,,whole"
  expect lines[7] == "2,2,The collectors,Café,180,long,unhurt > bruised,whole > smashed"
  expect lines[12] == `3,2,"First snow, recalled",Han River,90,long,unhurt,`
}

test "filmed scenes are written too, and 10 comes after 9A" {
  production =
    Production(plan_of([scene_on(0, "1-9A"), scene_on(0, "1-9")]), [scene_on(11, "1-10")])
  expect csv.rows(text(production), ',').map(row => row[1]) == ["Scene", "9", "9A", "10"]
}

test "a spreadsheet can't take a name for a formula or a date" {
  scene = Scene { ..scene_on(0, "1-1", location: "3-4"), title: "=1+1" }
  expect csv.rows(text(Production(plan_of([scene]))), ',')[1][2..4] == ["'=1+1", "'3-4"]
}
