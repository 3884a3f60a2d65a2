1. 8 8 8 8 8 8 8 8: endless
2. 6 6 9 9 9 9 9 9: endless
3. 7 7 7 9 9 9 9 9: endless
4. 6 8 8 9 9 9 9 9: doomed
5. 7 8 8 8 9 9 9 9: doomed
6. 5 9 9 9 9 9 9 9: endless
7. 6 6 6 10 10 10 10 10: endless
8. 6 8 8 8 8 10 10 10: endless
9. 6 8 8 8 9 9 10 10: endless
10. 6 8 8 9 9 9 9 10: endless
11. 7 7 7 7 10 10 10 10: endless
12. 7 7 7 8 9 10 10 10: doomed
13. 7 7 8 8 8 10 10 10: endless
14. 7 7 8 8 9 9 10 10: endless
15. 7 8 8 8 9 9 9 10: endless
16. 5 7 7 10 10 10 10 10: endless
17. 5 8 8 8 10 10 10 10: endless
18. 4 8 8 10 10 10 10 10: endless
19. 5 5 10 10 10 10 10 10: endless
20. 5 7 9 9 10 10 10 10: doomed
21. 5 8 9 9 9 10 10 10: doomed
22. 6 7 8 9 10 10 10 10: doomed
Puzzles: 22
