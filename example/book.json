{
  "width": 44,
  "lines": 12,
  "front": ["contents.txt", "preface.txt"],
  "chapters": ["rain.txt", "rivers.txt", "index.txt"]
}
