{"id": "m1", "source": "@rivertown", "rating": "F", "claim": "destroyed", "observed_at": "2027-01-08T06:10:00Z", "repeats": ["m3"], "place": {"kind": "road", "name": "Mill Bridge", "latitude": 18.5412, "longitude": -72.3361}}
{"id": "m2", "source": "Radio Sud", "rating": "B", "claim": "destroyed", "observed_at": "2027-01-08T08:30:00Z", "repeats": ["m1"], "place": {"kind": "road", "name": "mill bridge", "latitude": 18.5414, "longitude": -72.3361}}
{"id": "m3", "source": "@citywatch", "rating": "D", "claim": "destroyed", "observed_at": "2027-01-08T11:45:00Z", "repeats": ["m2"], "place": {"kind": "road", "name": "Mill Bridge", "latitude": 18.5412, "longitude": -72.3361}}
{"id": "c1", "source": "Ana", "rating": "B", "claim": "blocked", "observed_at": "2027-01-08T05:00:00Z", "repeats": [], "place": {"kind": "road", "name": "Coast Road", "latitude": 18.5603, "longitude": -72.3418}}
{"id": "c2", "source": "Ben", "rating": "C", "claim": "open", "observed_at": "2027-01-08T09:20:00Z", "repeats": [], "place": {"kind": "road", "name": "Coast Road", "latitude": 18.5603, "longitude": -72.3418}}
{"id": "c3", "source": "Civil Defense", "rating": "A", "claim": "open", "observed_at": "2027-01-08T10:05:00Z", "repeats": [], "place": {"kind": "road", "name": "Coast Road", "latitude": 18.5603, "longitude": -72.3418}}
{"id": "e1", "source": "Dr. Louis", "rating": "A", "claim": "damaged", "observed_at": "2027-01-08T07:00:00Z", "repeats": [], "place": {"kind": "facility", "name": "East Clinic", "latitude": 18.5488, "longitude": -72.3102}}
{"id": "e2", "source": "@citywatch", "rating": "D", "claim": "damaged", "observed_at": "2027-01-08T10:00:00Z", "repeats": ["e1"], "place": {"kind": "facility", "name": "East Clinic", "latitude": 18.5488, "longitude": -72.3102}}
{"id": "e3", "source": "Marie", "rating": "C", "claim": "open", "observed_at": "2027-01-08T09:00:00Z", "repeats": [], "place": {"kind": "facility", "name": "East Clinic", "latitude": 18.5488, "longitude": -72.3102}}
{"id": "f1", "source": "Ben", "rating": "C", "claim": "blocked", "observed_at": "2027-01-07T15:00:00Z", "repeats": [], "place": {"kind": "road", "latitude": 18.5021, "longitude": -72.2987}}
{"id": "f2", "source": "Radio Sud", "rating": "B", "claim": "blocked", "observed_at": "2027-01-08T11:50:00Z", "repeats": ["f1"], "place": {"kind": "road", "latitude": 18.5021, "longitude": -72.2987}}
