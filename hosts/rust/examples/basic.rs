use stet_homesearch::{Change, Feature, Phrasebook, Place, Settings};

fn main() -> Result<(), Box<dyn std::error::Error>> {
    let places = [Place::with_defaults("gs".into(), "Garden Square".into())];
    let features = [Feature::with_defaults("garden".into(), "garden".into())];
    let book = Phrasebook::new(&places, &features, &Settings::with_defaults())?;

    let phrase = "cosy 2 bed near Garden Square under 450k";
    let reading = &book.parse(phrase)?.readings[0];
    for wish in &reading.wishes {
        println!("{}: {:?}", &phrase[wish.span.start..wish.span.end], wish.filter);
    }
    for problem in &reading.problems {
        println!("Show the user: {problem:?}");
    }

    assert_eq!(book.rewrite(phrase, 0, &Change::Remove(1))?, "cosy 2 bed under 450k");
    Ok(())
}
