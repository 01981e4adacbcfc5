// Marks an amount that's less than it would be alone, so that $0 doesn't look like a mistake.
pub view SharedFee() { <span class="badge shared-fee">"Shares a fee"</span> }
