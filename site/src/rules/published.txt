eye
width: 27
turns: 9 11 15 9 13
bands: 18. 9i 23. 6i 9. 6i 18. 6i 3. 9m 3. 6i 12. 6i 9. 6i 25. 9i 36.
pegs at x = -8: 3 18
pegs at x = -4: 0 6 12 15 18
pegs at x = 31: 0 3 6 9

lozenge
width: 27
turns: 9 17 9 15 11 9 13
bands: 21. 3m 35. 15m 18. 6m 3. 3o 3. 6m 18. 6m 3. 3o 3i 3o 3. 6m 14. 6m 3. 3o 3. 6m
bands: 18. 15m 31. 3m 39.
pegs at x = -8: 12 15
pegs at x = -4: 3 9 12 15 18 21
pegs at x = 31: 3 6 9 15 18
pegs at x = 35: 6

fish
width: 39
turns: 17 11 15 9 13 13 9
bands: 35. 9o 29. 21i 9. 3m 15. 6m 3. 21i 3. 3i 12. 15i 3o 3i 3o 6i 6m 16. 6m 3. 27i 22.
bands: 21i 9. 3m 27. 6o 54.
pegs at x = -8: 3 21
pegs at x = -4: 0 6 12 15 18 21 24
pegs at x = 43: 3 6 9 18 21 24
pegs at x = 47: 6 18 24

tulip
width: 33
turns: 13 9 17 11 11 9 9 9 15
bands: 19. 3m 6. 3m 6. 3m 21. 6m 3. 3m 3. 6m 29. 9m 3o 9m 23. 9m 3o 9m 26. 15m 18. 6g
bands: 9. 3g 9. 6g 12. 6g 6. 3g 6. 6g 18. 6g 3. 3g 3. 6g 30. 15g 42.
pegs at x = -8: 9
pegs at x = -4: 0 3 6 9 12 15 21 24 30
pegs at x = 37: 6 9 12 18 24 27
pegs at x = 41: 12 30

heart
width: 33
turns: 15 13 9 11 19 15 21 23 13
bands: 18. 9m 9. 9m 16. 15m 3. 15m 9. 6m 6. 9m 6. 6m 11. 6m 3. 3i 3. 3m 3. 3i 3. 6m
bands: 19. 6m 3. 15i 3. 6m 18. 6m 3. 9i 3. 6m 30. 6m 3. 3i 3. 6m 38. 6m 3. 6m 34. 9m
bands: 45.
pegs at x = -12: 12 18 30
pegs at x = -8: 9 12 18 21 24
pegs at x = -4: 0 3 6 9 18 24 27
pegs at x = 37: 3 6 9 12 15 21 24 27
pegs at x = 41: 0 21 24

rooster
width: 39
turns: 15 13 13 11 21 13 17 13 23 19
bands: 21. 6m 43. 9g 15. 9m 19. 3i 3. 3i 12. 15g 11. 3g 6. 6g 12. 9i 3o 24. 3m 9i 6. 6i
bands: 6g 22. 3g 3. 24i 29. 6i 9o 9i 34. 6i 6o 6i 44. 12i 49. 6o 3. 6o 48.
pegs at x = -12: 27
pegs at x = -8: 15 18 21 24 27
pegs at x = -4: 0 6 9 12 18 21 24 27 30
pegs at x = 43: 3 6 9 12 18 21 24 27 30 33
pegs at x = 47: 30
pegs at x = 51: 24

pomegranate
width: 33
turns: 13 19 13 17 9 11 21 15 15 13 23
bands: 22. 3g 3. 3g 3. 3g 40. 9g 34. 15m 29. 27m 12. 9m 6. 3o 6. 9m 11. 6m 6. 3o 3. 3o
bands: 6. 6m 21. 6m 3. 3o 3. 3i 3. 3o 3. 6m 15. 6m 6. 3o 3. 3o 6. 6m 15. 9m 6. 3o
bands: 6. 9m 16. 27m 35. 15m 42.
pegs at x = -12: 0 30
pegs at x = -8: 0 21 24 33 36
pegs at x = -4: 3 6 9 12 15 24 27 30 33 36
pegs at x = 37: 0 6 9 12 15 18 21 24 27 30 33
pegs at x = 41: 3 9 12 27
pegs at x = 45: 15 30

horns
width: 39
turns: 19 15 17 11 19 17 19 15 13 13 9
bands: 22. 12i 9. 12i 18. 6i 6. 6i 3. 6i 6. 6i 17. 3i 3. 6m 3. 9i 3. 6m 3. 3i 11. 3i
bands: 3. 3m 6. 9i 6. 3m 3. 3i 19. 6i 9. 9i 9. 6i 20. 9i 6. 3i 6. 9i 37. 9i 42. 6i
bands: 3o 6i 34. 6i 9o 6i 34. 6i 3o 6i 36. 9i 54.
pegs at x = -12: 3 24
pegs at x = -8: 0 3 6 15 18 21 30
pegs at x = -4: 0 6 9 12 15 27 30 33
pegs at x = 43: 0 3 6 9 12 18 21 24 27 30 33
pegs at x = 47: 15 18 24
pegs at x = 51: 30

moth
width: 39
turns: 15 17 9 13 29 23 21 27 13 13 13
bands: 27. 3g 9. 3g 29. 9i 6. 3g 3. 3g 6. 9i 9. 15i 3. 3g 3. 15i 13. 3i 6o 9i 3g 9i
bands: 6o 3i 29. 3i 6o 9i 3g 9i 6o 3i 26. 15i 3g 15i 33. 9m 3g 9m 42. 12m 3g 12m 22. 6m
bands: 3. 6m 3g 6m 3. 6m 19. 12m 3. 3g 3. 12m 22. 6m 15. 6m 45.
pegs at x = -12: 3
pegs at x = -8: 9 12 15 21 24
pegs at x = -4: 0 3 6 9 15 18 21 24 27 30 33 36
pegs at x = 43: 3 6 12 15 18 21 24 27 30 33 36
pegs at x = 47: 3 15 18 24 27
pegs at x = 51: 12 27

horse
width: 39
turns: 21 19 13 23 15 13 25 29 9 23 9 3
bands: 27. 3i 3. 3m 64. 6m 9i 16. 6i 3. 6i 6m 59. 3m 18i 24. 9i 6o 6i 3. 6m 13. 6m 9i
bands: 6o 9i 43. 24i 3. 3m 29. 3m 3. 24i 27. 3i 3. 3i 6. 3i 3. 3i 35. 3i 3. 3i 6. 3i
bands: 6. 3i 21. 3i 6. 3i 6. 3i 3. 3i 12. 6i 3. 6i 3. 6i 51.
pegs at x = -12: 12 33
pegs at x = -8: 0 3 18 21 24 36 39
pegs at x = -4: 0 3 6 9 12 15 18 21 24 27 33
pegs at x = 43: 9 12 15 18 21 27 33 36
pegs at x = 47: 9 15 18 27 30 33
pegs at x = 51: 18 30

star
width: 39
turns: 15 25 13 17 13 19 9 13 27 13 9 27 23
bands: 24. 3i 15. 3i 43. 6i 9. 6i 31. 9i 3. 9i 26. 9m 3. 6i 3. 6i 3. 9m 16. 9m 3. 3i
bands: 3. 3i 3. 9m 28. 9m 3. 3o 3. 9m 30. 9o 34. 9m 3. 3o 3. 9m 36. 9m 3. 3i 3. 3i
bands: 3. 9m 16. 9m 3. 6i 3. 6i 3. 9m 18. 9i 3. 9i 45. 6i 9. 6i 41. 3i 15. 3i 48.
pegs at x = -12: 3 9 27
pegs at x = -8: 24 30 36 39 42
pegs at x = -4: 0 6 9 12 15 18 21 27 33 39 42
pegs at x = 43: 3 6 9 12 21 24 27 30 33 36 39
pegs at x = 47: 3 6 12 15 21 36 39 42
pegs at x = 51: 3 39 42

tree-of-life
width: 39
turns: 23 23 13 21 9 13 9 25 17 29 19 13 21
bands: 41. 3m 56. 3m 3o 3m 34. 3m 9. 3m 9. 3m 30. 3m 3o 3m 6. 3g 6. 3m 3o 3m 18. 3m
bands: 3g 6. 3g 6. 3g 3m 31. 3g 3. 3g 3. 3g 24. 3o 9. 9g 9. 3o 28. 6o 3g 9. 3g 9.
bands: 3g 6o 23. 9g 3. 3g 3. 9g 47. 15g 49. 3g 43. 15i 39. 12i 3. 12i 45.
pegs at x = -12: 42
pegs at x = -8: 0 3 12 24 36 39 42
pegs at x = -4: 3 6 9 12 15 21 27 33 36
pegs at x = 43: 0 3 6 9 12 15 18 21 24 27 33 36 39
pegs at x = 47: 0 3 9 15 21 24 30 33
pegs at x = 51: 30 36

gentle_.i.-imi-.i._Spark
width: 9
turns: 11 11 11
bands: 14. 3i 14. 3i 3m 3i 14. 3i 12.
pegs at x = -8: 0
pegs at x = -4: 0 3 6 9
pegs at x = 13: 3 6
pegs at x = 17: 6

steady_.i.-imi-.i._Spark
width: 9
turns: 19 13 3
bands: 22. 3i 16. 3i 3m 3i 6. 3i 12.
pegs at x = -8: 6
pegs at x = -4: 6
pegs at x = 13: 6 9
pegs at x = 17: 3

knotty_.i.-imi-.i._Spark
width: 9
turns: 25 27 3
bands: 28. 3i 30. 3i 3m 3i 6. 3i 12.
pegs at x = -12: 6
pegs at x = -8: 6
pegs at x = -4: 0 6
pegs at x = 13: 3 6 9
pegs at x = 17: 3 9

gentle_i-.-i_Gap
width: 3
turns: 11 9 11
bands: 11. 3i 23. 3i 3.
pegs at x = -4: 0 3 6 9
pegs at x = 7: 6 9
pegs at x = 11: 0 12

knotty_......m......-.....mom.....-..m...m...m..-.mom..g..mom.-..mg..g..gm..-....g.g.g....-.o...ggg...o.-oog...g...goo-..ggg.g.ggg..-....ggggg....-......g......-....iiiii....-..iiii.iiii.._Largest
width: 39
turns: 15 13 13 19 19 13 25 19 13 23 19 13 13
bands: 33. 3m 46. 3m 3o 3m 34. 3m 9. 3m 9. 3m 28. 3m 3o 3m 6. 3g 6. 3m 3o 3m 28. 3m
bands: 3g 6. 3g 6. 3g 3m 31. 3g 3. 3g 3. 3g 40. 3o 9. 9g 9. 3o 22. 6o 3g 9. 3g 9.
bands: 3g 6o 19. 9g 3. 3g 3. 9g 41. 15g 49. 3g 43. 15i 31. 12i 3. 12i 45.
pegs at x = -12: 0 9 12 18 30 39
pegs at x = -8: 0 15 21 24 27 33
pegs at x = -4: 0 3 6 9 12 15 18 21 27 30 33 36 39 42
pegs at x = 43: 6 9 12 15 18 21 24 27 30 33 36 39
pegs at x = 47: 12 27 33 36
pegs at x = 51: 3 21 24 27
