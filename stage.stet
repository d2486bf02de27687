// The jobs that each need a thread or a task of the app's, in the order that a sample passes them.
pub type Stage = smoothing | width | stamping
