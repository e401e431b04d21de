// Interviews a volunteer about an unfamiliar bird.

import ./core/guide
