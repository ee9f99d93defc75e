
897452774 17657 35 2 4482
