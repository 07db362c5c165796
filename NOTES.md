# Notes

## Rules that must always hold
1. I'm never put on a trip or a lesson before I have its prerequisites.
2. My guide never has more students than their group limit, and no make-up day gives out more
   places than it has.
3. If I lose a booking because the school cancelled something, I pay no penalty.
4. Each module that I miss is made up or repaid, once, and never both.
5. I never get back more than the cents that I paid, and every cent is accounted for.
6. I'm never expected in two places on one date.
7. I don't lose a booking while the make-up places that would save it stand empty.
