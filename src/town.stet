// The towns that presenters forecast for. Where they lie is a matter for each round's map.

pub const town_count = 4
pub const town_names: [Str; town_count] = ["Ashby", "Corfe", "Dover", "Elgin"]

// A town, by its place in `town_names`, in a forecast or in any other list of the towns.
pub type Town = Int where 0 <= it < town_count

// The capital that stands for a town, on the map and in `why`.
pub fn town_letter(town: Town) -> Str { town_names[town].first_bytes(1) }
