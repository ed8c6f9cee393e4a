# exhibit

Chooses the twenty paintings for a class exhibition, from a few two-way choices each week.
