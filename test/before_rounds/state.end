
342083003 18950 31 2 5031
