// The facts of a town's guide: where to go at each hour of each date.
part of facts

import ../guide { Stretch }

// Where to go at each hour of these dates.
pub data Guide { days: List<Day>, stretches: List<Stretch> }

fn Survey.stretches(self, nearby: Nearby, day: Day) -> List<Stretch> {
  proved require nearby.times.size == @calendars.size
  require day < @year.size()
  claim every town: Size {
    if @is_measured_from(nearby, town) { @is_guide(result, town, day) }
  }

  found = guide.stretches(nearby, @doors[day], @doors[day + 1])
  prove every town: Size {
    if @is_measured_from(nearby, town) { @is_guide(found, town, day) }
  } by {
    doors_give_a_guide(self, nearby, found, town, day)
  }

  found
}

pub fn Survey.guide(self, town: Size, day: Day) -> List<Stretch> {
  require day < @year.size()
  claim @is_guide(result, town, day)

  @stretches(@nearby(town), day)
}

// Dates that have the same stretches share a guide.
pub fn Survey.guides(self, town: Size) -> List<Guide> {
  // No date is left out, and each has the very stretches that the command prints for it.
  claim every day in 0..@year.size() {
    any each in result { each.days.has(day) }
  }

  claim every each in result {
    every day in each.days { day < @year.size() and each.stretches == @guide(town, day) }
  }

  // No two are the same, and they're in order of their first dates.
  claim every each in result { each.days.size > 0 and each.days.is_sorted() }
  claim every i in 0..result.size {
    every j in i + 1..result.size {
      result[i].stretches != result[j].stretches and result[i].days[0] < result[j].days[0]
    }
  }

  nearby = @nearby(town)
  var guides = List<Guide>()
  for day in 0..@year.size() {
    invariant every each in guides {
      each.days.size > 0 and each.days.is_sorted() and every earlier in each.days { earlier < day }
    }

    stretches = @stretches(nearby, day)
    if guides.find_where(each => each.stretches == stretches) is some(same) {
      guides[same].days.push(day)
    } else {
      guides.push(Guide { days: [day], stretches })
    }
  }

  guides
}
