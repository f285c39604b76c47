//! Searches the toy portal for a phrase, after changing one of its filters if asked to.

use std::error::Error;
use std::process::ExitCode;

use stet_homesearch::{Change, Phrasebook, Priority, Problem, Reading, Request, Span, Wish};

const USAGE: &str = "usage: portal PHRASE [add WISH | remove POSITION | replace POSITION WISH \
                     | require POSITION | prefer POSITION]";

fn main() -> ExitCode {
    let args: Vec<String> = std::env::args().skip(1).collect();
    match run(&args.iter().map(String::as_str).collect::<Vec<_>>()) {
        Ok(()) => ExitCode::SUCCESS,
        Err(error) => {
            eprintln!("{error}");
            ExitCode::FAILURE
        }
    }
}

fn run(args: &[&str]) -> Result<(), Box<dyn Error>> {
    let book = portal::phrasebook()?;
    let change = match args {
        [phrase] => return show(&book, phrase),
        [_, "add", wish] => {
            let wish = one_wish(&book, wish)?;
            Change::AddAs(wish.filter, wish.priority)
        }
        [_, "remove", at] => Change::Remove(at.parse()?),
        [_, "replace", at, wish] => Change::Replace(at.parse()?, one_wish(&book, wish)?.filter),
        [_, "require", at] => Change::SetPriority(at.parse()?, Priority::Required),
        [_, "prefer", at] => Change::SetPriority(at.parse()?, Priority::Preferred),
        _ => return Err(USAGE.into()),
    };
    let rewritten = book.rewrite(args[0], 0, &change)?;
    println!("Now: {rewritten}");
    show(&book, &rewritten)
}

/// Stands in for the slider or checkbox that a real portal would get a filter from.
fn one_wish(book: &Phrasebook, wish: &str) -> Result<Wish, Box<dyn Error>> {
    let reading = book.parse(wish)?.readings.remove(0);
    match &reading.wishes[..] {
        [only] if reading.problems.is_empty() => Ok(only.clone()),
        _ => Err(format!("{wish:?} isn't one filter").into()),
    }
}

fn show(book: &Phrasebook, phrase: &str) -> Result<(), Box<dyn Error>> {
    let parsed = book.parse(phrase)?;
    let best = &parsed.readings[0];
    println!("Searching for: {}", book.write_requests(&requests(best))?);
    for other in &parsed.readings[1..] {
        println!(
            "Or did you mean: {}",
            book.write_requests(&requests(other))?
        );
    }
    if parsed.may_have_more {
        println!("It may have other meanings too.");
    }

    let quote = |spans: &[Span]| {
        let quoted = spans
            .iter()
            .map(|span| format!("'{}'", &phrase[span.start..span.end]));
        quoted.collect::<Vec<_>>().join(" and ")
    };
    for problem in &best.problems {
        match problem {
            Problem::Unrecognized { words, .. } => println!("Not understood: '{words}'"),
            Problem::Contradiction { spans } => println!("No home can be {}", quote(spans)),
            Problem::ImpossiblePart { spans } => println!("Partly impossible: {}", quote(spans)),
        }
    }

    for address in portal::ranked(&best.wishes) {
        println!("  {address}");
    }
    Ok(())
}

fn requests(reading: &Reading) -> Vec<Request> {
    reading
        .wishes
        .iter()
        .map(|wish| Request {
            filter: wish.filter.clone(),
            priority: wish.priority,
        })
        .collect()
}
