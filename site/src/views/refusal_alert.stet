import ../state/refusals { notice }

// Draws the notice's refusal, for as long as it has one.
pub view RefusalAlert(from: notice, ...p) {
  if from.refusal is some(refusal) { <p class="danger" role="alert" ...>{refusal.message}</p> }
}
