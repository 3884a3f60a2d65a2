1. 5 5 5 5 5: endless
2. 4 4 6 6 6: endless
3. 3 6 6 6 6: endless
4. 4 4 4 8 8: endless
5. 4 5 5 7 7: endless
6. 4 5 5 6 9: doomed
7. 3 5 7 7 8: doomed
8. 4 5 5 6 10: endless
9. 3 4 8 8 8: endless
10. 3 5 5 9 9: endless
11. 3 5 7 7 9: endless
12. 3 5 7 8 8: endless
13. 4 4 5 7 11: doomed
14. 4 4 5 7 12: endless
15. 3 3 9 9 9: endless
16. 3 5 6 7 12: endless
17. 3 5 6 8 11: doomed
18. 2 8 8 8 8: endless
19. 3 4 6 11 11: endless
20. 3 3 6 12 12: endless
21. 2 6 6 12 12: endless
22. 2 6 10 10 10: endless
23. 3 4 6 10 16: endless
24. 3 4 7 10 15: doomed
25. 3 4 5 14 14: endless
26. 2 4 12 12 12: endless
27. 2 6 8 10 16: endless
28. 2 7 9 11 15: doomed
29. 2 4 8 16 16: endless
Puzzles: 29
