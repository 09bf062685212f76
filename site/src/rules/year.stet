// The months of one year, and where each of its days falls.
import json { Json }

must only panic explicitly

pub const max_months = 12

// The ordinary months are numbered from 0. The extra one keeps its name wherever a calendar puts
// it.
pub type Month = ordinary(Size) | extra
pub Month is Json

// A month may grow by 99 days in a leap year.
pub type Length = Int where 1 <= it <= 198
pub const length_limits = (1, 198)

// The extra month follows `extra_at` ordinary ones. In a year that has none, its length is 0.
pub data Year { lengths: List<Length>, extra_at: Size = 0, extra_length: u8 = 0 }
  where 1 <= lengths.size <= max_months and extra_at <= lengths.size

pub fn Year.size(self) -> Int { @lengths.sum() + @extra_length }

// This is 0 for a month that the year doesn't have.
pub fn Year.length_of(self, month: Month) -> Int {
  match month {
    :ordinary(index) => if index < @lengths.size { @lengths[index] } else { 0 }
    :extra => @extra_length
  }
}

// Counts the days of the year that come before a date, if the year has that date.
pub fn Year.offset_of(self, month: Month, day: Int) -> Int? {
  claim (result is not none) == (1 <= day <= @length_of(month))
  claim if result is some(offset) { 0 <= offset < @size() }

  if day < 1 or day > @length_of(month) { return none }
  start = match month {
    :ordinary(index) => @lengths[..index].sum() + if index >= @extra_at { @extra_length } else { 0 }
    :extra => @lengths[..@extra_at].sum()
  }

  start + day - 1
}

// Finds the month and the day that come `offset` days into the year.
pub fn Year.locate(self, offset: Int) -> (Month, Int) {
  proved require 0 <= offset < @size()
  claim @offset_of(result.0, result.1) == offset
  claim never panics

  extra_start = @lengths[..@extra_at].sum()
  if extra_start <= offset < extra_start + @extra_length {
    return (:extra, offset - extra_start + 1)
  }

  var left = if offset < extra_start { offset } else { offset - @extra_length }
  for index, length in @lengths {
    if left < length { return (:ordinary(index), left + 1) }
    left -= length
  }

  panic("the months add up to the year")
}

// Lists the year's months in their order.
pub fn Year.months(self) -> List<Month> {
  claim result.size == @lengths.size + if @extra_length > 0 { 1 } else { 0 }
  claim every place, month in result {
    month
      == if @extra_length == 0 or place < @extra_at {
        Month.ordinary(place)
      } else if place == @extra_at {
        Month.extra
      } else {
        Month.ordinary(place - 1)
      }
  }

  var months = List.filled_by(@lengths.size, index => Month.ordinary(index))
  if @extra_length > 0 { months.insert(@extra_at, :extra) }
  months
}

pub proof fn dates_differ_in_offset(
  year: Year,
  month: Month,
  day: Int,
  other: Month,
  other_day: Int,
) {
  require year.offset_of(month, day) is not none
  require year.offset_of(month, day) == year.offset_of(other, other_day)
  claim month == other and day == other_day
}

pub proof fn months_fix_the_year(one: Year, other: Year) {
  require every month: Month { one.length_of(month) == other.length_of(month) }
  require every month: Month { one.offset_of(month, 1) == other.offset_of(month, 1) }
  require one.extra_length > 0 or one.extra_at == other.extra_at
  claim one == other

  prove one.length_of(:extra) == other.length_of(:extra)

  shorter = Month.ordinary(min(one.lengths.size, other.lengths.size))
  prove one.length_of(shorter) == other.length_of(shorter)
  prove every index in 0..one.lengths.size { one.lengths[index] == other.lengths[index] } by {
    prove one.length_of(:ordinary(index)) == other.length_of(:ordinary(index))
  }

  prove one.lengths == other.lengths
  first = Month.ordinary(min(one.extra_at, other.extra_at))
  prove one.offset_of(first, 1) == other.offset_of(first, 1)
}
