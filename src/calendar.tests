const ann = 1
const bo = 2

test "a room is closed to others on a worker's night, and for its cleaning nights on each side" {
  cleaning_nights: CleaningNights = each(1, 2, 7)
  var calendar = Calendar(1, cleaning_nights)
  expect calendar.book(ann, 20)

  for night in 20 - cleaning_nights..=20 + cleaning_nights { expect not calendar.book(bo, night) }
  expect calendar.book(bo, 19 - cleaning_nights) and calendar.book(bo, 21 + cleaning_nights)
}

test "a worker needs no cleaning between nights of their own" {
  var calendar = Calendar(1, 3)
  expect calendar.book(ann, 5) and calendar.book(ann, 6) and calendar.book(ann, 8)
}
