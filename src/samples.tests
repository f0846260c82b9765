// Inputs that the other modules' tests share.
import ./household { Household, Thing }

// The number of players or of bones in a generated game. README.md gives this range.
pub type Few = Int where 1 <= it <= 12

// The first player left this many parcels lying about.
pub fn with_things(count: Size) -> Household {
  things = List.filled_by(count, i => {
    Thing { who: 0, picture: :parcel, name: "Parcel {i + 1}", deed: "ordered another" }
  })

  Household { things }
}
