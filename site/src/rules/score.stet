import ./survey { Survey }

pub type Star = all_named | no_misses | within_par

pub fn stars(survey: Survey, par: Size) -> List<Star> {
  claim result.is_empty() == (survey.stage() != :won)
  claim result.has(:all_named) == (survey.stage() == :won)
  claim result.has(:no_misses) == (survey.stage() == :won and survey.notes.misses.size == 0)
  claim result.has(:within_par) == (survey.stage() == :won and survey.notes.scans.size <= par)
  claim every star: Star { result.count(other => other == star) <= 1 }

  if survey.stage() != :won { return [] }
  var earned: List<Star> = [:all_named]
  if survey.notes.misses.is_empty() { earned.push(:no_misses) }
  if survey.notes.scans.size <= par { earned.push(:within_par) }
  earned
}
