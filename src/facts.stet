// Says what it means for the gazetteer to tell the household's facts, and proves that it does.
import ./country { Event, has_town_of, is_in }
import ./family { Family }
import ./game { Game }
import ./gazetteer { Entry, accounts_for, names_first_town }
import ./household { Household, OwnHabit, OwnTown, Pet, Thing }
import ./rug { Player, first_ruck_of, is_lived_in, pet_hazard, pet_ruck, thing_hazard }

spec fn tells_of_territory(entry: Entry, pet: Pet, family: [Text]) -> Bool {
  entry.name == "Sovereign Territory of {pet.name}"
    and entry.landmark.culprit == pet.who
    and family.get(pet.who) is some(who)
    and entry.cause.starts_with("{who} let in {pet.name} the {pet.kind.name}, ")
}

spec fn tells_of_mountain(entry: Entry, pet: Pet, family: [Text]) -> Bool {
  entry.name == "Mount {pet.name}"
    and entry.landmark.culprit == pet.who
    and family.get(pet.who) is some(who)
    and entry.cause.ends_with(" up by {pet.name}, whom {who} let in.")
}

spec fn tells_of_thing(entry: Entry, thing: Thing, family: [Text]) -> Bool {
  entry.name == thing.name
    and entry.landmark.culprit == thing.who
    and family.get(thing.who) is some(who)
    and entry.cause.starts_with("Left here when {who} {thing.deed}")
}

spec fn tells_of_habit(entry: Entry, player: Player, habit: OwnHabit, family: [Text]) -> Bool {
  entry.name == habit.name
    and entry.landmark.culprit == player
    and family.get(player) is some(who)
    and entry.cause.starts_with("Raised when {who} {habit.deed}")
}

spec fn tells_of_town(entries: [Entry], town: OwnTown, family: [Text]) -> Bool {
  entries.find_where(it => it.landmark.feature is :town(_) and it.landmark.culprit == town.who)
      is some(first)
    and entries[first].name == town.name
    and family.get(town.who) is some(who)
    and entries[first].cause.starts_with("Founded when {who}’s ")
}

// Every fact is in the gazetteer, in the household's words, and blamed on the player that it names.
pub spec fn tells_of(entries: [Entry], home: Household, family: [Text]) -> Bool {
  (if home.pet is some(pet) {
    entries.any(entry => tells_of_territory(entry, pet, family))
      and entries.any(entry => tells_of_mountain(entry, pet, family))
  })
    and (every thing in home.things { entries.any(entry => tells_of_thing(entry, thing, family)) })
    and (every player, habit in home.habits {
      entries.any(entry => tells_of_habit(entry, player, habit, family))
    })
    and (if home.town is some(town) { tells_of_town(entries, town, family) })
    and if home.tea is some(player) {
      entries.any(entry => entry.landmark.feature is :sea(_) and entry.landmark.culprit == player)
    }
}

proof fn pet_is_told_of(entries: [Entry], game: Game, family: Family, home: Household, pet: Pet) {
  require accounts_for(entries, game, family) and is_lived_in(game.rug, family.size, home)
  require home.pet == pet
  claim entries.any(entry => tells_of_territory(entry, pet, family))
  claim entries.any(entry => tells_of_mountain(entry, pet, family))

  prove is_in(game, :hazard(pet_hazard))
    and entries.count(entry => entry.landmark.feature == :hazard(pet_hazard)) == 1
  prove is_in(game, :range(pet_ruck))
    and entries.count(entry => entry.landmark.feature == :range(pet_ruck)) == 1
}

proof fn thing_is_told_of(entries: [Entry], game: Game, family: Family, home: Household, i: Int) {
  require accounts_for(entries, game, family) and is_lived_in(game.rug, family.size, home)
  require 0 <= i < home.things.size
  claim entries.any(entry => tells_of_thing(entry, home.things[i], family))

  prove is_in(game, :hazard(thing_hazard(i)))
    and entries.count(entry => entry.landmark.feature == :hazard(thing_hazard(i))) == 1
}

proof fn habit_is_told_of(
  entries: [Entry],
  game: Game,
  family: Family,
  home: Household,
  player: Player,
) {
  require accounts_for(entries, game, family) and is_lived_in(game.rug, family.size, home)
  require 0 <= player < family.size and home.habits.has(player)
  claim entries.any(entry => tells_of_habit(entry, player, home.habits[player], family))

  prove is_in(game, :range(first_ruck_of(player)))
    and entries.count(entry => entry.landmark.feature == :range(first_ruck_of(player))) == 1
}

// `play` claims that the household is on the rug, and that the right player flicks the last bone.
// `compile` claims to name the town, and `main` only chooses a game that has one.
pub proof fn household_is_told_of(entries: [Entry], game: Game, family: Family, home: Household) {
  require accounts_for(entries, game, family) and is_lived_in(game.rug, family.size, home)
  require home.is_about(family)
  require game.bones.last()?.legs.first()?.ending == :into_tea
  require if home.tea is some(who) { game.bones.last()?.player == who }
  require if home.town is some(town) {
    names_first_town(entries, town) and has_town_of(game, town.who)
  }

  claim tells_of(entries, home, family)

  if home.pet is some(pet) { pet_is_told_of(entries, game, family, home, pet) }
  prove every i in 0..home.things.size {
    entries.any(entry => tells_of_thing(entry, home.things[i], family))
  } by {
    thing_is_told_of(entries, game, family, home, i)
  }

  prove every player, habit in home.habits {
    entries.any(entry => tells_of_habit(entry, player, habit, family))
  } by {
    habit_is_told_of(entries, game, family, home, player)
  }

  prove is_in(game, :sea(Event { bone: game.bones.size - 1, leg: 0 }))
}
