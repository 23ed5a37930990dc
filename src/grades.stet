// How tall each tick is. The rounder its value, the taller, so that ticks can be counted in groups.
import ./graduations { Graduation }
import ./scales { Value }
import ./stretches

pub table Grade | height: F64 {
  short         | 1.4
  medium        | 2.0
  long          | 2.6
  tallest       | 3.3
}

// The larger steps that a stretch's ticks can be counted in.
fn groupings(step: Value) -> List<Value> {
  stretches.ones_and_fives().filter(size => size > step and size % step == 0)
}

fn grade_of(value: Value, sizes: [Value]) -> Grade {
  Grade.all[sizes.first_items(Grade.all.size - 1).count(size => value % size == 0)]
}

// A grade for each tick. One that two stretches share gets the taller of its two grades.
fn of_ticks(graduation: Graduation) -> List<Grade> {
  var grades: List<Grade> = [:short]
  for stretch in graduation.stretches {
    sizes = groupings(stretch.step)
    edit shared = grades[grades.size - 1]
    shared = taller(shared, grade_of(stretch.low, sizes))
    for i in 1..=stretch.divisions() {
      grades.push(grade_of(stretch.low + stretch.step * i, sizes))
    }
  }

  grades
}

// A tick with a numeral stands out, so that there's no doubt which one is meant. `large` and
// `small` are the indexes of the ticks that have one.
pub fn of_numbered_ticks(graduation: Graduation, large: [Int], small: [Int]) -> List<Grade> {
  var grades = of_ticks(graduation)
  for index in large { grades[index] = :tallest }
  for index in small { grades[index] = taller(grades[index], :medium) }
  grades
}

fn taller(a: Grade, b: Grade) -> Grade {
  if a.height > b.height { a } else { b }
}

test "a 250 mm C scale has the classic heights in each of its stretches" {
  graduation = graduations.of_scale(:c, 2_000_000)
  heights = of_ticks(graduation).map(grade => "{Int(grade)}").join("")
  expect heights.size == graduation.ticks.size
  expect heights[..21] == "300001000020000100002"           // 1 to 1.2, by 0.01
  expect heights[100..126] == "30000100001000010000100002"  // 2 to 2.5, by 0.02
  expect heights[200..221] == "301010101020101010103"       // 4 to 5, by 0.05
}
