// The survey tells no more than it's asked. Each proof here takes two games that look alike but may
// hide different moons, makes the same move in both, and shows that they can't be told apart.
part of survey

// This is all that a survey shows, apart from the moons that it reveals once it's over.
pub spec fn look_alike(one: Survey, other: Survey) -> Bool {
  one.notes == other.notes
    and one.scan_limit == other.scan_limit
    and one.earlier_misses == other.earlier_misses
    and one.scans_left() == other.scans_left()
    and one.moon_count() == other.moon_count()
    and one.stage() == other.stage()
}

pub fn new_survey_tells_only_how_many_moons(
  one: System,
  other: System,
  scan_limit: Size,
  earlier_misses: Size,
) -> ProofOnly<Bool> {
  require one.moons.size == other.moons.size and earlier_misses < miss_limit
  claim result

  (first, second) = (
    Survey(one, scan_limit, earlier_misses: earlier_misses),
    Survey(other, scan_limit, earlier_misses: earlier_misses),
  )
  proof_only(look_alike(first, second))
}

pub fn scan_tells_only_of_its_strip(
  edit one: Survey,
  edit other: Survey,
  aim: Place,
) -> ProofOnly<Bool> {
  proved require look_alike(one, other)
  proved require every gap: Place {
    if Strip.around(aim).has(gap) { one.system.has_gap(gap) == other.system.has_gap(gap) }
  }

  claim result

  (first, second) = (one.scan(aim), other.scan(aim))
  proof {
    if first is :measured(these) and second is :measured(those) {
      same_members_sorted(these, those, (inner, outer) => inner < outer)
    }
  }

  proof_only(first == second and look_alike(one, other))
}

// This holds even where the two rings differ, so a refusal is never a free look.
pub fn refused_scan_tells_nothing(
  edit one: Survey,
  edit other: Survey,
  aim: Place,
) -> ProofOnly<Bool> {
  proved require look_alike(one, other)
  claim result

  (first, second) = (one.scan(aim), other.scan(aim))
  proof_only(first is :measured(_) or (first == second and look_alike(one, other)))
}

// So a miss doesn't say how close it came, and a discovery says nothing of the other moons.
pub fn verdict_tells_only_of_its_orbit(
  edit one: Survey,
  edit other: Survey,
  guess: Orbit,
) -> ProofOnly<Bool> {
  proved require look_alike(one, other)
  proved require every moon: Orbit {
    if (moon - guess).abs() <= 5 { one.system.moons.has(moon) == other.system.moons.has(moon) }
  }

  claim result

  proof moons_keep_apart(one.system)
  (first, second) = (one.name_orbit(guess), other.name_orbit(guess))
  prove first == second

  // Both games have named as many moons, so either both are won or neither is.
  proof {
    win_follows_from_the_count(one)
    win_follows_from_the_count(other)
  }

  proof_only(first == second and look_alike(one, other))
}

proof fn win_follows_from_the_count(survey: Survey) {
  claim (survey.stage() == :won) == (survey.notes.moons.size == survey.moon_count())

  pigeonhole(survey.notes.moons, moon => moon, survey.system.moons)
  if survey.stage() == :won {
    pigeonhole(survey.system.moons, moon => moon, survey.notes.moons)
  }
}
