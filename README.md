# Encounter Condition Tracker
A full-screen terminal program that tracks the turns, conditions and spells of a tabletop fight.
