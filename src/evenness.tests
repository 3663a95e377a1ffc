import ./plan { Group }
import ./test_helpers/samples { row_of_three }

test "an even row may be listed in any order" {
  row = row_of_three().pictures
  expect first_uneven(each(row, row.reversed(), [row[1], row[2], row[0]], row[..1], [])) is none
}

test "a picture that's a tick out is found, wherever it is in the row" {
  var row = row_of_three().pictures
  edit picture = row[each(0..3)]
  (x, y) = each((1, 0), (-1, 0), (0, 1), (0, -1))
  (picture.left, picture.bottom) = (picture.left + x, picture.bottom + y)
  expect first_uneven(row) is not none
}

test "a row can't have a picture missing from its middle, or two in one place" {
  row = row_of_three().pictures
  expect first_uneven(each([row[0], row[2]], row + [row[2]])) is not none
}

test "the members of a group can't disagree about its gap" {
  var row = row_of_three().pictures
  row[2].group = Group { id: 1, spacing: Spacing { direction: :row, gap: 99, alignment: :centers } }
  expect first_uneven(row) is not none
}
