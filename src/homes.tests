// Households for other modules' tests.
import ./household { Household, Thing }

// The first player left this many parcels lying about.
pub fn with_things(count: Size) -> Household {
  things = List.filled_by(count, i => {
    Thing { who: 0, picture: :parcel, name: "Parcel {i + 1}", deed: "ordered another" }
  })

  Household { things }
}
