[
  {"sequence": "🙂", "aliases": ["smile"], "version": "1.0", "emoticons": [":)", ":-)"]},
  {"sequence": "😕", "aliases": ["confused"], "version": "1.0", "emoticons": [":/"]},
  {"sequence": "🫤", "aliases": ["unsure"], "version": "14.0", "fallback": {"emoji": "😕"}},
  {"sequence": "👋", "aliases": ["wave", "hello"], "version": "0.6", "tones": "1.0"},
  {"sequence": "👩", "aliases": ["woman"], "version": "0.6", "tones": "1.0"},
  {"sequence": "👩\u200d🚀", "aliases": ["astronaut"], "version": "4.0", "tones": "4.0"},
  {"sequence": "🇺🇳", "aliases": ["united_nations"], "version": "4.0"}
]
