// Where a run has got to, when it shows the world to its watcher. A one-way run has no turning
// point and never comes home. Its steps are `going` if it runs forward, and `returning` if
// backward.
pub type Stage = start | going | turning | returning | home
