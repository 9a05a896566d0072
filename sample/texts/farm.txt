A Day on the Farm

Anna lives on a farm with two dogs and a cat. Every morning she gets up and
walks to the corn. The dogs run after her. On Monday, her friend Tom came to
play. "Look at the cat!" said Anna. It was sleeping in the corner.
