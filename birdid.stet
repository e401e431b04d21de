// Interviews a volunteer about an unfamiliar bird.
