// Unfolds forwarding rules into a timed plan of who is tried.

pub module

import ./core/chain
import ./core/directory
import ./core/rules

pub type Person = rules.Person
pub type Rule = rules.Rule
pub type Cause = rules.Cause
pub type Reason = rules.Reason
pub type Senders = rules.Senders
pub type Target = rules.Target
pub type Span = rules.Span
pub type Item = rules.Item

pub type Directory = directory.Directory
pub type DirectoryError = directory.DirectoryError
pub type UnknownName = directory.UnknownName

pub type Chain = chain.Chain
pub type Hop = chain.Hop
