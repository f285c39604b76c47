//! Runs large lists and long, awkward phrases through the built library. `--nocapture` shows times.

use std::time::Instant;

use stet_homesearch::{Change, Feature, Phrasebook, Place, Settings};

fn national_phrasebook() -> Phrasebook {
    let places: Vec<_> = (0..200_000)
        .map(|n| Place {
            id: n.to_string(),
            name: format!("Garden Square, Town{n}"),
            aliases: if n < 2000 {
                vec!["High Street".into()]
            } else {
                vec![]
            },
        })
        .collect();
    let features = ["garden", "lift", "flat"].map(|id| Feature {
        is_kind: id == "flat",
        ..Feature::with_defaults(id.into(), id.into())
    });
    Phrasebook::new(&places, &features, &Settings::with_defaults()).unwrap()
}

fn timed<T>(what: &str, work: impl FnOnce() -> T) -> T {
    let start = Instant::now();
    let result = work();
    println!("{what}: {:?}", start.elapsed());
    result
}

#[test]
fn a_national_list_of_places() {
    let book = timed("200,000 places", national_phrasebook);
    let phrase = "2-3 bed near Garden Square Town123456 under 450k, no ground floor";
    timed("1,000 parses", || {
        for _ in 0..1000 {
            assert_eq!(book.parse(phrase).unwrap().readings[0].wishes.len(), 4);
        }
    });

    let shared = timed("a shared alias", || book.parse("in High Street").unwrap());
    assert!(shared.readings.len() == 16 && shared.may_have_more);
}

#[test]
fn long_phrases() {
    let book = national_phrasebook();
    let shapes = [
        "[",
        "“",
        "(",
        "no ",
        "cosy ",
        "in High Street ",
        "near cosy ",
        "garden or ",
        "no garden and lift, ",
        "not £#, ",
        "£# or lift; ",
        "over £# or under £#; ",
        "near Garden Square Town# ",
        "on 1st or ",
        "on 1st/2nd floor ",
        "can't be ",
        "no garden flat or ",
        "no flat with lift or garden ",
        "flat, no £# flat, ",
        "no garden, lift or flat, ",
        "avoid garden flat and lift; no lift, flat and garden; ",
        "no flat on ground, 1st and 2nd floor ",
        "no flat without lift, garden or flat ",
        "000 ",
        "2 bed plus ",
        "any flat but ",
        "don't need lift or ",
        "outside cosy or High Street, ",
        "no flat with no lift or ",
        "no flat that aren't £#, ",
        "no further than ",
        "1m to: ",
        "max: ",
        "two-",
        "two bed-",
        "High Street Garden ",
        "in Garden Square Town#, far from Garden Square Town#, ",
        "in High Street or lift; far from High Street; ",
        "ideally ",
        "lift bonus ",
        "(optional) lift ",
        "ideally cosy ",
        "garden or ideally ",
        "lift essential ",
        "lift not needed or ",
        "ideally not £#, ",
        "no garden and lift, if possible; ",
        "flat and ",
        "flat, flat; ",
        "(flat and flat) ",
        "ideally flat, flat not needed, ",
        "no flat, flat and flat or ",
        "area #0k ",
        "for sale ",
        "anywhere but ",
        "anywhere but no lift ",
        "near anywhere but £# ",
        "£# up to ",
        "£# up to # High Street ",
        "flat with optional lift ",
    ];
    let lists = [
        ("no ", "garden flat, ", "or lift"),
        ("no ", "1st, ", "and 2nd floor"),
        ("no ", "1st floor, ", "or 2nd floor flat"),
        ("no lift, ", "1st or 2nd floor flat, ", ""),
        ("1 bath - ", "1, ", "or 2 bed"),
        ("ideally ", "garden, ", "and lift"),
        ("", "flat, ", "or flat"),
        ("ideally lift; ", "cosy ", "garden if possible"),
        (
            "no lift; under £900; ideally not £1; ",
            "not £#; £9##-£99## or lift; ",
            "",
        ),
        (
            "3 bed; ideally under £1; ",
            "not £#; over £9# or over £8#; ",
            "",
        ),
        ("outside ", "High Street, cosy or ", "High Street"),
    ];
    let repeats = shapes.map(|shape| ("", shape, ""));
    for (opening, shape, ending) in repeats.into_iter().chain(lists) {
        let mut phrase = format!("2 bed; {opening}");
        for n in 0.. {
            if phrase.len() >= 10_000 {
                break;
            }
            phrase += &shape.replace('#', &n.to_string());
        }
        phrase += ending;

        let before = timed(&format!("parse {shape}"), || book.parse(&phrase).unwrap());
        let rewritten = timed(&format!("rewrite {shape}"), || {
            book.rewrite(&phrase, before.readings.len() - 1, &Change::Remove(0))
                .unwrap()
        });
        assert_eq!(
            book.parse(&rewritten).unwrap().readings[0].wishes.len(),
            before.readings.last().unwrap().wishes.len() - 1
        );
    }
}
