// A methodical player, who tries each sky before it's dealt. It sees only what a person would,
// except that its caller says which gap to start on when one scan finds several.
import ./notebook { Notebook }
import ./resonance { Orbit, Place, suspects }
import ./smudge
import ./strip { Strip }
import ./survey { Survey }

pub type Move = scan(Place) | name(Orbit)

// The moves with which the assistant wins. It's none if it runs out of scans or names a wrong
// orbit. Of the gaps from one scan, it starts on the one with the lowest `tie_break`.
pub fn solve(take survey: Survey, smudges: [Place], tie_break: fn(Place) -> Int) -> List<Move>? {
  var moves = List<Move>()
  while survey.stage() != :won {
    move = try next_move(survey.notes, smudges, tie_break)
    has_worked = match move {
      :scan(aim) => survey.scan(aim) is :measured(_)
      :name(orbit) => survey.name_orbit(orbit) is :discovered(_)
    }

    if not has_worked { return none }
    moves.push(move)
  }

  moves
}

fn next_move(notes: Notebook, smudges: [Place], tie_break: fn(Place) -> Int) -> Move? {
  leads = smudge.leads(smudges, notes)
  gap = oldest_unexplained(notes, tie_break) else return Move.scan(try leads.first())
  ranked = suspects(gap)
    .filter(trial => not notes.rules_out(trial))
    .sorted_by(trial => -notes.match_count(trial))
  favorite = try ranked.first()
  runner_up = ranked.get(1) else return Move.name(favorite)
  if notes.match_count(favorite) > notes.match_count(runner_up) { return Move.name(favorite) }
  Move.scan(try place_to_check(notes, ranked, leads))
}

fn oldest_unexplained(notes: Notebook, tie_break: fn(Place) -> Int) -> Place? {
  notes.unexplained_gaps().min_by(gap => {
    found_by = notes.scans.find_where(scan => scan.has(gap)) else panic("a scan found each gap")
    (found_by, tie_break(gap))
  })
}

// A prediction that falls on a smudge is the likeliest to come true.
fn place_to_check(notes: Notebook, trials: [Orbit], leads: [Place]) -> Place? {
  places = trials
    .flat_map(trial => notes.predictions(trial))
    .filter(prediction => prediction.finding == :unscanned)
    .map(prediction => prediction.place)
  places.min_by(place => if leads.any(lead => Strip.around(lead).has(place)) { 0 } else { 1 })
}
