use std::process::Command;

/// Returns what the program printed, or its complaint if it failed.
fn portal(args: &[&str]) -> Result<String, String> {
    let output = Command::new(env!("CARGO_BIN_EXE_portal"))
        .args(args)
        .output()
        .unwrap();
    if output.status.success() {
        Ok(String::from_utf8(output.stdout).unwrap())
    } else {
        Err(String::from_utf8(output.stderr).unwrap())
    }
}

#[test]
fn it_rewrites_a_phrase_and_searches_again() {
    let phrase = "cosy 2-3 bed near Garden Square under 400k, no ground floor";
    assert_eq!(
        portal(&[phrase, "replace", "2", "under 450k"]).unwrap(),
        "Now: cosy 2-3 bed near Garden Square under £450k, no ground floor\n\
         Searching for: 2-3 bed, near Garden Square, under £450k, no ground floor\n\
         Not understood: 'cosy'\n  18 Canal Court\n"
    );
}

#[test]
fn it_shows_other_readings_and_contradictions() {
    assert_eq!(
        portal(&["pool over 500k under 400k"]).unwrap(),
        "Searching for: \"pool\", over £500k, under £400k\n\
         Or did you mean: in Pool, over £500k, under £400k\n\
         No home can be 'over 500k' and 'under 400k'\n"
    );
}

#[test]
fn it_refuses_a_change_to_a_wish_that_is_not_there() {
    assert_eq!(
        portal(&["flat", "remove", "1"]).unwrap_err(),
        "the reading has no wish at position 1\n"
    );
}

#[test]
fn it_adds_and_switches_preferences() {
    let both = "Searching for: flat, ideally balcony\n  18 Canal Court\n  4 Mill Row\n";
    assert_eq!(
        portal(&["flat", "add", "balcony preferred"]).unwrap(),
        format!("Now: flat, ideally balcony\n{both}")
    );
    assert_eq!(
        portal(&["flat, balcony", "prefer", "1"]).unwrap(),
        format!("Now: flat, balcony if possible\n{both}")
    );
    assert_eq!(
        portal(&["flat, ideally a balcony", "require", "1"]).unwrap(),
        "Now: flat, balcony\nSearching for: flat, balcony\n  18 Canal Court\n"
    );
}
