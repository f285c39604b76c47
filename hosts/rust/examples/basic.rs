use stet_homesearch::{
    Change, Condition, Feature, Filter, Phrasebook, Place, Problem, Quality, Quantity, Range,
    Settings,
};

fn main() -> Result<(), Box<dyn std::error::Error>> {
    // Make one Phrasebook at startup, from your own places and features.
    let places = [Place::with_defaults("gs".into(), "Garden Square".into())];
    let features = [Feature::with_defaults("garden".into(), "garden".into())];
    let book = Phrasebook::new(&places, &features, &Settings::with_defaults())?;

    // Parse a phrase, and take its likeliest reading.
    let phrase = "cosy 2 bed near Garden Square under 450k";
    let reading = &book.parse(phrase)?.readings[0];
    for wish in &reading.wishes {
        let words = &phrase[wish.span.start..wish.span.end];
        println!("{words}: {:?}", wish.filter);
    }
    for problem in &reading.problems {
        match problem {
            Problem::Unrecognized { words, .. } => println!("Not understood: {words}"),
            clash => println!("These wishes clash: {clash:?}"),
        }
    }

    // Replace wish 2 of reading 0, as when the user drags a price slider.
    let range = Range {
        low: 0,
        high: Some(500_000),
    };
    let budget = Condition::with_defaults(Quality::Limit(Quantity::Price, range));
    let change = Change::Replace(2, Filter::One(budget));
    println!("Now: {}", book.rewrite(phrase, 0, &change)?);
    Ok(())
}
