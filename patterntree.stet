// An index of tree patterns over symbols of your own.

pub module

import scan
import ./notation
import ./terms

pub type Term<S: Key + Copy + Owned> = terms.Term<S>
pub type Bindings<S: Key + Copy + Owned> = terms.Bindings<S>
pub type ParseError = scan.ParseError

// Reads a term such as `pair(?x, cons(1, nil))`, where `?x` is a variable. A name is any run of
// characters other than spaces, commas, parentheses and question marks.
pub fn parse(text: Str) -> Term<Text> fails ParseError { notation.parse(text) }
