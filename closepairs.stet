// Places items in slots so that pairs with heavy traffic sit near each other.
//
// Items and slots are numbered from 0, and a placement is a list that gives each item's slot.

pub module

import ./src/problem
import ./src/swaps

pub type Problem = problem.Problem
pub type Part = problem.Part
pub type BadProblem = problem.BadProblem
pub type BadPlacement = problem.BadPlacement
pub type SwapTable = swaps.SwapTable
pub type Swap = swaps.Swap
