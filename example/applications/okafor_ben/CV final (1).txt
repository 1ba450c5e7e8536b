Ben Okafor
Curriculum Vitae

EDUCATION
PhD in Geology, Coast Institute, 2022

SELECTED PUBLICATIONS
Slow slip on a young fault (2024)
