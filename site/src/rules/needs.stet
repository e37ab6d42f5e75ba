// The secret lists, and how a household scores against one.
import ./animals { Animal, Talent }

// A list has three lines. Each asks for some stars, and pays for every star up to that many.
pub table Line | stars: Int | points_per_star: Int {
  first        | 5          | 3
  second       | 4          | 2
  third        | 3          | 1
}

// A line that has all its stars is sealed, which earns this much more.
pub const seal_points = 3

pub data Needs { first: Talent, second: Talent, third: Talent }
  where first != second and first != third and second != third

pub fn Needs.talent(self, line: Line) -> Talent {
  match line {
    :first => @first
    :second => @second
    :third => @third
  }
}

pub const every_list: AllLists = list_all_needs()

// The build checks this, since a proof can't look inside the constant.
pub type AllLists = List<Needs> where has_every_list(it)

fn has_every_list(lists: [Needs]) -> Bool {
  Talent.all.all(a => Talent.all.all(b => Talent.all.all(c => is_listed(lists, a, b, c))))
}

fn is_listed(lists: [Needs], first: Talent, second: Talent, third: Talent) -> Bool {
  first == second or first == third or second == third or lists.has(Needs { first, second, third })
}

fn list_all_needs() -> List<Needs> {
  var lists = List<Needs>()
  for first in Talent.all {
    for second in Talent.all {
      for third in Talent.all {
        if first != second and first != third and second != third {
          lists.push(Needs { first, second, third })
        }
      }
    }
  }

  lists
}

pub proof fn no_list_is_missed(list: Needs) { claim every_list.has(list) }

pub fn total_stars(household: [Animal], talent: Talent) -> Int {
  claim result >= 0 and result == household.sum(animal => animal.stars(talent))

  household.sum(animal => animal.stars(talent))
}

pub fn Line.points(self, stars: Int) -> Int {
  if stars >= @stars { @stars * @points_per_star + seal_points } else { stars * @points_per_star }
}

pub fn Needs.score(self, household: [Animal]) -> Int {
  claim result
    == line_worth(total_stars(household, @first), 5, 3)
      + line_worth(total_stars(household, @second), 4, 2)
      + line_worth(total_stars(household, @third), 3, 1)

  Line.all.sum(line => line.points(total_stars(household, @talent(line))))
}

spec fn line_worth(held: Int, wanted: Int, rate: Int) -> Int {
  min(held, wanted) * rate + (if held >= wanted { 3 } else { 0 })
}

// True if the talent is on the list, and its line isn't sealed yet.
pub fn Needs.lacks(self, household: [Animal], talent: Talent) -> Bool {
  spec held = total_stars(household, talent)
  claim result
    == ((talent == @first and held < 5)
      or (talent == @second and held < 4)
      or (talent == @third and held < 3))

  Line.all.any(line => @talent(line) == talent and total_stars(household, talent) < line.stars)
}

// Returns the points that a household would gain by taking this animal in.
pub fn Needs.gain(self, household: [Animal], animal: Animal) -> Int {
  claim result >= 0
  claim (result > 0)
    == any talent: Talent { animal.stars(talent) > 0 and @lacks(household, talent) }

  Line.all.sum(line => {
    stars = total_stars(household, @talent(line))
    line.points(stars + animal.stars(@talent(line))) - line.points(stars)
  })
}

// The gain that an animal promises is just what the score goes up by.
pub proof fn gain_is_earned(needs: Needs, before: [Animal], animal: Animal, after: [Animal]) {
  require after == before + [animal]
  claim needs.score(after) == needs.score(before) + needs.gain(before, animal)
}
