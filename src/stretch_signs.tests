import ./samples { meters }
import ./viewer

test "a band only has a seam where it meets another" {
  var course = Course { length: meters(76) }
  for (from, to) in [(1, 2), (2, 3), (50, 51)] {
    course.stretches.push(Stretch { name: "mud", from: meters(from), to: meters(to), percent: 50 })
  }

  svg = "<svg>{draw(course, signs(course), 70).text()}</svg>"
  seams = viewer.view(svg).header.areas(:seam)
  expect not seams.is_empty()
    and seams.all(seam => seam.left == viewer.x_of(meters(2), course.length))
}
