// Draws sets of made-up alternatives for preference studies.

pub module

import ./src/study

pub type Setting = study.Setting

pub type Order = study.Order
pub type Feature = study.Feature
pub type Study = study.Study
pub type StudyError = study.StudyError
