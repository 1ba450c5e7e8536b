Margaret Novak
Curriculum Vitae

EDUCATION
PhD in Geology, North University, 2023

SELECTED PUBLICATIONS
Dating lake beds by their pollen (2025)
