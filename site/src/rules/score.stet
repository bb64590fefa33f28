import json { Json }
import ./play { Play }
import ./survey { Survey }

pub type Star = all_named | no_misses | within_par

pub fn stars(survey: Survey, par: Size) -> List<Star> {
  claim result.is_empty() == (survey.stage() != :won)
  claim result.has(:all_named) == (survey.stage() == :won)
  claim result.has(:no_misses) == (survey.stage() == :won and survey.notes.misses.size == 0)
  claim result.has(:within_par) == (survey.stage() == :won and survey.notes.scans.size <= par)
  claim every star: Star { result.count(other => other == star) <= 1 }

  if survey.stage() != :won { return [] }
  stars_of_win(survey.notes.misses.size, survey.notes.scans.size, par)
}

fn stars_of_win(misses: Int, scans: Int, par: Size) -> List<Star> {
  var earned: List<Star> = [:all_named]
  if misses == 0 { earned.push(:no_misses) }
  if scans <= par { earned.push(:within_par) }
  earned
}

// The most scans that a tour can take for its third star.
pub const tour_par = 28

pub fn tour_stars(play: Play) -> List<Star> {
  spec is_complete = play.tour?.stops_won.size == some(3) and play.survey.stage() == :won
  claim result.has(:all_named) == is_complete
  claim result.has(:no_misses)
    == (is_complete and play.tour?.misses() == some(0) and play.survey.notes.misses.is_empty())
  claim result.has(:within_par) == (is_complete and play.scans_used() <= 28)
  claim every star: Star { result.count(other => other == star) <= 1 }

  if play.tour is none or not play.has_ended() or play.survey.stage() != :won { return [] }
  stars_of_win(play.survey.miss_count(), play.scans_used(), tour_par)
}

// The stars of a single sky or of a tour, whichever is being played.
pub fn earned_stars(play: Play) -> List<Star> {
  if play.tour is none { stars(play.survey, play.sky.level.par) } else { tour_stars(play) }
}

pub data TourScore { moons: Size, stars: Size, scans: Size }
pub TourScore is Json

// This is none unless the game is a tour that has ended.
pub fn tour_score(play: Play) -> TourScore? {
  claim (result is not none)
    == (play.tour is not none
      and (play.survey.stage() == :lost
        or (play.survey.stage() == :won and play.sky.level == :quartet)))

  if play.tour is none or not play.has_ended() { return none }
  TourScore { moons: play.moons_named(), stars: tour_stars(play).size, scans: play.scans_used() }
}

pub fn TourScore.beats(self, other: TourScore) -> Bool {
  claim result
    == if @moons != other.moons {
      @moons > other.moons
    } else if @stars != other.stars {
      @stars > other.stars
    } else {
      @scans < other.scans
    }

  (@moons, @stars, other.scans) > (other.moons, other.stars, @scans)
}
