use portal::{phrasebook, ranked};
use stet_homesearch::{
    stet, BadList, Change, Filter, Phrasebook, Place, Problem, Reading, Settings,
};

fn reading(phrase: &str) -> Reading {
    phrasebook()
        .unwrap()
        .parse(phrase)
        .unwrap()
        .readings
        .remove(0)
}

fn filters(phrase: &str) -> Vec<Filter> {
    reading(phrase)
        .wishes
        .into_iter()
        .map(|wish| wish.filter)
        .collect()
}

fn homes(phrase: &str) -> Vec<&'static str> {
    ranked(&reading(phrase).wishes)
}

#[test]
fn garden_square_does_not_ask_for_a_garden() {
    assert_eq!(
        homes("near Garden Square"),
        ["4 Mill Row", "18 Canal Court"]
    );
    assert_eq!(homes("garden near Garden Square"), ["4 Mill Row"]);
}

#[test]
fn limits_narrow_the_search() {
    assert_eq!(
        homes("3+ bed under 450k"),
        ["18 Canal Court", "2 Chapel Lane"]
    );
    assert_eq!(homes("3 bed under 445k"), [""; 0]);
    assert_eq!(homes("within 500m of Garden Square"), ["4 Mill Row"]);
}

#[test]
fn no_and_or_reach_as_far_as_they_should() {
    assert_eq!(
        homes("2-3 bed near Garden Square under 450k, no ground floor"),
        ["18 Canal Court"]
    );
    assert_eq!(homes("no garden or balcony"), ["2 Chapel Lane"]);
    assert_eq!(
        homes("2 bed flat or 3 bed house"),
        ["4 Mill Row", "7 Elm Road"]
    );
}

#[test]
fn any_of_the_kinds_that_are_listed_will_do() {
    assert_eq!(
        homes("flats and houses under 450k"),
        ["4 Mill Row", "18 Canal Court", "2 Chapel Lane"]
    );
}

#[test]
fn refusing_some_flats_keeps_the_houses_and_the_other_flats() {
    let all_but_mill_row = ["18 Canal Court", "7 Elm Road", "2 Chapel Lane"];
    assert_eq!(homes("no ground floor flats"), all_but_mill_row);
    assert_eq!(homes("no flats without a balcony"), all_but_mill_row);
    assert_eq!(homes("flat, no ground floor flats"), ["18 Canal Court"]);
    assert!(reading("flat, no ground floor flats").problems.is_empty());
}

#[test]
fn a_list_rules_out_each_thing_in_it() {
    assert_eq!(
        homes("no pool, garden flats or parking"),
        ["18 Canal Court"]
    );
    assert_eq!(homes("avoid flats and garden"), ["2 Chapel Lane"]);
    assert_eq!(
        homes("no flats on the ground, first or second floor"),
        ["18 Canal Court", "7 Elm Road", "2 Chapel Lane"]
    );
}

#[test]
fn a_preference_orders_the_homes_and_hides_none() {
    let (mill, canal) = ("4 Mill Row", "18 Canal Court");
    assert_eq!(homes("flat, ideally with a balcony"), [canal, mill]);
    assert_eq!(homes("flat, ideally with a pool"), [mill, canal]);
    assert_eq!(homes("flat with a balcony"), [canal]);
    assert_eq!(
        homes("garden and parking would be nice"),
        ["7 Elm Road", mill, "2 Chapel Lane", canal]
    );
}

#[test]
fn spans_slice_a_rust_string() {
    let phrase = "très chic flat";
    let reading = reading(phrase);
    let wish = &reading.wishes[0].span;
    assert_eq!(&phrase[wish.start..wish.end], "flat");
    let [Problem::Unrecognized { words, span }] = &reading.problems[..] else {
        panic!("{:?}", reading.problems)
    };
    assert_eq!(
        (words.as_str(), &phrase[span.start..span.end]),
        ("très chic", "très chic")
    );
}

#[test]
fn a_bad_list_is_an_error() {
    let kew = Place::with_defaults("kew".into(), "Kew".into());
    let refused = Phrasebook::new(&[kew.clone(), kew], &[], &Settings::with_defaults());
    assert!(matches!(refused, Err(stet::Error::Failed(BadList::DuplicateId(id))) if id == "kew"));
}

#[test]
fn a_choice_with_one_option_is_rejected() {
    let Filter::One(garden) = filters("garden").remove(0) else {
        panic!()
    };
    let refused = phrasebook()
        .unwrap()
        .write(&[Filter::AnyOf(vec![vec![garden]])]);
    assert!(matches!(refused, Err(stet::Error::Call(_))));
}

#[test]
fn threads_can_share_a_phrasebook() {
    let book = &phrasebook().unwrap();
    std::thread::scope(|scope| {
        for beds in 1..=4 {
            scope.spawn(move || {
                for _ in 0..200 {
                    let phrase = format!("{beds} bed with garden");
                    let rewritten = book.rewrite(&phrase, 0, &Change::Remove(1)).unwrap();
                    assert_eq!(rewritten, format!("{beds} bed"));
                }
            });
        }
    });
}

#[test]
fn everyday_wordings_show_the_homes_that_were_meant() {
    assert_eq!(homes("in the Camden area under 430k"), ["4 Mill Row"]);
    assert_eq!(
        homes("anywhere but not in Camden"),
        ["7 Elm Road", "2 Chapel Lane"]
    );
    assert_eq!(homes("300k up to 450k"), ["4 Mill Row", "18 Canal Court"]);
    assert_eq!(
        homes("flat with optional balcony"),
        ["18 Canal Court", "4 Mill Row"]
    );
}
