// Inserts, steps over and removes closing brackets and quotes as someone types.

pub module

import ./core/edits
import ./core/syntax

pub type Syntax = syntax.Syntax
pub type Pair = syntax.Pair
pub type PairKind = syntax.PairKind
pub type Comment = syntax.Comment
pub type BadSyntax = syntax.BadSyntax
pub type Selection = edits.Selection
pub type Edit = edits.Edit
pub type BadRange = edits.BadRange
