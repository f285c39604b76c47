//! A toy property portal. It keeps the listings and does the search, and leaves phrases to the
//! library.

use std::cmp::Reverse;

use stet_homesearch::{
    stet, BadList, Condition, Distance, Feature, Filter, Phrasebook, Place, Priority, Quality,
    Quantity, Settings, Wish,
};

/// How far this portal takes "near" to be.
const NEAR_METRES: i64 = 1500;

pub struct Listing {
    pub address: &'static str,
    pub price: i64,
    pub bedrooms: i64,
    pub bathrooms: i64,
    pub square_feet: i64,
    pub floor: i64,
    pub features: &'static [&'static str],
    /// The distance to each place in the same city, which is 0 for one that the home is in.
    pub metres_to: &'static [(&'static str, i64)],
}

pub const LISTINGS: &[Listing] = &[
    Listing {
        address: "4 Mill Row",
        price: 420_000,
        bedrooms: 2,
        bathrooms: 1,
        square_feet: 700,
        floor: 0,
        features: &["flat", "garden"],
        metres_to: &[("camden", 0), ("garden-square", 300), ("hackney", 6000)],
    },
    Listing {
        address: "18 Canal Court",
        price: 445_000,
        bedrooms: 3,
        bathrooms: 2,
        square_feet: 880,
        floor: 3,
        features: &["flat", "balcony"],
        metres_to: &[("camden", 0), ("garden-square", 900), ("hackney", 5000)],
    },
    Listing {
        address: "7 Elm Road",
        price: 780_000,
        bedrooms: 3,
        bathrooms: 2,
        square_feet: 1250,
        floor: 0,
        features: &["house", "garden", "parking"],
        metres_to: &[("camden", 5500), ("garden-square", 6200), ("hackney", 0)],
    },
    Listing {
        address: "2 Chapel Lane",
        price: 240_000,
        bedrooms: 4,
        bathrooms: 1,
        square_feet: 1400,
        floor: 0,
        features: &["house", "parking"],
        metres_to: &[("pool", 0)],
    },
];

pub fn phrasebook() -> Result<Phrasebook, stet::Error<BadList>> {
    let place = |id: &str, name: &str| Place::with_defaults(id.into(), name.into());
    let feature = |id: &str, aliases: &[&str], group: Option<&str>| Feature {
        id: id.into(),
        name: id.into(),
        aliases: aliases.iter().map(|alias| alias.to_string()).collect(),
        group: group.map(String::from),
        is_kind: group == Some("type"),
    };
    Phrasebook::new(
        &[
            place("camden", "Camden"),
            place("hackney", "Hackney"),
            place("garden-square", "Garden Square"),
            place("pool", "Pool"),
        ],
        &[
            feature("flat", &["flats", "apartment"], Some("type")),
            feature("house", &["houses"], Some("type")),
            feature("garden", &["yard"], Some("outside")),
            feature("balcony", &[], Some("outside")),
            feature("parking", &["driveway"], None),
            feature("pool", &["swimming pool"], None),
        ],
        &Settings::with_defaults(),
    )
}

/// Returns the addresses of the listings that pass every filter.
pub fn search(filters: &[Filter]) -> Vec<&'static str> {
    LISTINGS
        .iter()
        .filter(|listing| filters.iter().all(|filter| listing.passes(filter)))
        .map(|listing| listing.address)
        .collect()
}

/// Returns the addresses of the listings that pass every required wish. Those that meet the most
/// preferences come first, and ties stay in the order that they're listed.
pub fn ranked(wishes: &[Wish]) -> Vec<&'static str> {
    let mut required = Vec::new();
    let mut liked = Vec::new();
    for wish in wishes {
        match wish.priority {
            Priority::Required => required.push(wish.filter.clone()),
            Priority::Preferred => liked.extend(search(&[wish.filter.clone()])),
        }
    }

    let mut found = search(&required);
    found.sort_by_key(|address| Reverse(liked.iter().filter(|other| *other == address).count()));
    found
}

impl Listing {
    fn passes(&self, filter: &Filter) -> bool {
        match filter {
            Filter::One(condition) => self.meets(condition),
            Filter::AnyOf(options) => options
                .iter()
                .any(|option| option.iter().all(|condition| self.meets(condition))),
        }
    }

    fn meets(&self, condition: &Condition) -> bool {
        let has_quality = match &condition.quality {
            Quality::Feature(id) => self.features.contains(&id.as_str()),
            Quality::Limit(quantity, range) => {
                let amount = match quantity {
                    Quantity::Price => self.price,
                    Quantity::Bedrooms => self.bedrooms,
                    Quantity::Bathrooms => self.bathrooms,
                    Quantity::Area => self.square_feet,
                    Quantity::Floor => self.floor,
                };
                amount >= range.low && range.high.is_none_or(|high| amount <= high)
            }
            Quality::Place(id, distance) => {
                let limit = match distance {
                    Distance::Inside => 0,
                    Distance::Near => NEAR_METRES,
                    Distance::WithinMetres(metres) => *metres,
                };
                self.metres_to
                    .iter()
                    .any(|&(place, metres)| place == id && metres <= limit)
            }
        };
        has_quality != condition.is_negated
    }
}
