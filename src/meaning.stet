// What a rule's words mean.
import ./ladder { Test }
import ./post { Measure }

// One of the tests on a `means` line.
pub type Assertion = passes(Test) | equal(Measure, Measure)
