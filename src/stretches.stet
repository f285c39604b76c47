// A run of neighbours in a list, such as the items of a refusal or the pieces in parentheses.

// The positions from `first` to `last`, including both.
pub data Stretch { first: Size, last: Size }
