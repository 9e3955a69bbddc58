// Ranges for the generated inputs that the tests of several subjects share.

pub type RecordDay = Int where 0 <= it <= 130

pub type Jump = Int where -1_000_000 <= it <= 1_000_000

pub data Swap { day: RecordDay, is_at_first: Bool, jump: Jump, own_day_error: Jump }

pub type Seed = Int where 0 <= it < 1_000_000

pub type CycleDay = Int where 0 <= it <= 100

pub type SteadyRate = Int where -4 <= it <= 20

pub type GapDays = Int where 1 <= it <= 15

pub type EarlyDay = Int where 10 <= it <= 130

pub data Outage { first: EarlyDay, days: GapDays }

pub type StillDays = Int where 0 <= it <= 25

pub type OutageDays = Int where 0 <= it <= 40

pub type FewDays = Int where 0 <= it <= 4

pub type SlowRate = Int where -4 <= it <= 5

pub type FallSize = Int where 50 <= it <= 200

pub type FallDays = Int where 1 <= it <= 8

pub type SteepFall = Int where 25 <= it <= 100
