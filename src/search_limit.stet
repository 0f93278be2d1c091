// How long the robot may search for a quicker route, counted from the start of the trial.
pub type Seconds = u16 where it <= 3600
pub type SearchLimit = seconds(Seconds) | unlimited
