import ./rules/dealer { SkyId, deal }
import ./rules/survey { Survey }

// The scans crowd round one smudge, so that they overlap.
test "a scan's news is true of its whole strip" (sky: SkyId, offsets: List<i8>) {
  dealt = deal(sky)
  var survey = Survey(dealt.system, sky.level.scan_limit)
  for offset in offsets {
    aim = Place.of(dealt.smudges[0] + 12 * Int(offset)) else continue
    gaps = dealt.system.gaps().filter(gap => Strip.around(aim).has(gap))
    new_gaps = gaps.filter(gap => not survey.notes.gaps.has(gap))
    outcome = survey.scan(aim)
    if outcome is not :measured(_) { continue }

    said = scan_news(outcome, aim, survey.notes)
    expect said.contains("only dust") == gaps.is_empty()
    expect said.starts_with("No ") == new_gaps.is_empty()
    expect new_gaps.all(gap => said.contains(place_text(gap)))
  }
}
