Ana Pérez
Curriculum Vitae

EDUCATION
PhD in Geology, South University, 2021

SELECTED PUBLICATIONS
Ash layers of the southern Andes (2026)
