// How well the booth is thought of, which goes by the best-paying peep that it has shown.
pub table Standing | label: Str         | least_pay: Int {
  curiosity        | "Curiosity"        | 0
  sideshow         | "Sideshow"         | 25
  crowd_pleaser    | "Crowd-pleaser"    | 100
  talk_of_the_town | "Talk of the town" | 300
  star_attraction  | "Star attraction"  | 1000
  best_in_fair     | "Best in Fair"     | 2000
}

pub fn Standing.for_pay(best_pay: Int) -> Standing {
  // It's the highest standing that has been earned.
  claim result == :curiosity or result.least_pay <= best_pay
  claim every standing: Standing {
    if standing.least_pay <= best_pay { Int(standing) <= Int(result) }
  }

  Standing.all.last_where(standing => standing.least_pay <= best_pay) else :curiosity
}

pub fn Standing.next(self) -> Standing? { Standing.all.get(Int(self) + 1) }
