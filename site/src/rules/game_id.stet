// Which game an address or a record is for. A tour's stop isn't the single sky of the same name.
import ./dealer { Level, SkyId }
import ./tour { TourNumber }

pub type GameId = single(SkyId) | tour(TourNumber)

// The skies that are played, in order.
pub fn GameId.skies(self) -> List<SkyId> {
  match self {
    :single(sky) => [sky]
    :tour(number) => Level.all.map(level => SkyId { level, number })
  }
}

// Reads a link's `tour=` and `sky=`. A valid tour outranks the sky.
pub fn GameId.read(tour: Str, sky: Str) -> GameId? {
  claim every number: Int {
    (result is some(:tour(read_as)) and read_as == number)
      == (tour.to_int() == some(number) and 1 <= number <= 9999)
  }

  if tour.to_int() is some(whole) and TourNumber.of(whole) is some(number) { return :tour(number) }
  :single(try SkyId.read(sky))
}
