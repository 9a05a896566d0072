# Week 1
climbed
storm
ships
gave up
