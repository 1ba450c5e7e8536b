{
  "documents": [
    {
      "name": "Cover letter",
      "headings": ["Dear Search Committee"],
      "phrases": ["I am writing to apply", "my application"],
      "file_names": ["cover"],
      "named": true,
      "max_words": 60
    },
    {
      "name": "Curriculum vitae",
      "headings": ["Education", "Employment", "Publications"],
      "file_names": ["cv", "resume"],
      "named": true
    },
    {
      "name": "Research statement",
      "headings": ["Current work", "Future directions"],
      "phrases": ["my research"],
      "file_names": ["research"],
      "min_words": 15,
      "max_words": 60
    },
    {
      "name": "Teaching statement",
      "headings": ["Teaching philosophy", "Mentoring"],
      "phrases": ["my students"],
      "file_names": ["teaching"],
      "min_words": 15,
      "max_words": 60
    }
  ],
  "letters": { "count": 2, "min_words": 15 },
  "applicants": { "0417": ["Margaret Novak", "Meg Novak"] }
}
