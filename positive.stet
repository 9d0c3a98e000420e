// A whole number from 1 up, such as a budget, a width or a number of choices.
pub type Positive = Int where it >= 1
