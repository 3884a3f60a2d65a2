1. 6 6 6 6 6 6: endless
2. 4 6 6 6 8 8: endless
3. 5 5 7 7 7 7: endless
4. 5 6 6 7 7 7: doomed
5. 4 7 7 7 7 7: endless
6. 5 5 5 8 8 8: endless
7. 5 6 6 7 7 8: endless
8. 4 4 8 8 8 8: endless
9. 5 5 5 5 10 10: endless
10. 5 5 6 6 9 9: endless
11. 5 5 6 7 7 10: endless
12. 5 5 6 7 8 9: doomed
13. 4 6 6 7 7 11: doomed
14. 4 6 7 7 7 10: doomed
15. 5 6 6 6 7 11: doomed
16. 3 6 6 9 9 9: endless
17. 4 6 6 7 7 12: endless
18. 4 6 7 7 7 11: endless
19. 5 6 6 6 7 12: endless
20. 3 8 8 8 8 8: endless
21. 4 5 7 7 10 10: endless
22. 4 5 7 9 9 9: endless
23. 5 5 5 7 8 13: endless
24. 5 5 5 7 9 12: doomed
25. 5 5 6 6 8 13: doomed
26. 3 5 9 9 9 9: endless
27. 4 4 6 6 12 12: endless
28. 4 4 6 10 10 10: endless
29. 4 5 5 10 10 10: endless
30. 4 5 6 7 11 11: doomed
31. 4 5 6 8 9 12: endless
32. 4 5 6 8 10 11: doomed
33. 4 5 6 9 9 11: doomed
34. 4 5 6 9 10 10: endless
35. 4 5 7 7 8 13: doomed
36. 4 5 7 7 9 12: doomed
37. 4 5 7 8 8 12: endless
38. 4 5 7 8 9 11: doomed
39. 5 5 5 6 9 14: doomed
40. 5 5 6 6 8 14: endless
41. 3 6 6 6 12 12: endless
42. 3 7 8 8 8 11: doomed
43. 3 7 8 8 9 10: doomed
44. 4 4 7 9 9 12: endless
45. 4 5 6 7 11 12: endless
46. 4 5 6 8 8 14: doomed
47. 4 5 6 8 11 11: endless
48. 4 5 7 7 8 14: endless
49. 4 5 7 7 9 13: endless
50. 5 5 5 6 9 15: endless
51. 3 7 7 7 11 11: endless
52. 3 7 7 8 8 13: doomed
53. 3 7 7 8 9 12: endless
54. 3 7 7 8 10 11: doomed
55. 3 7 8 8 8 12: endless
56. 3 7 8 8 9 11: endless
57. 3 7 8 8 10 10: endless
58. 4 4 7 9 11 11: doomed
59. 4 5 6 8 8 15: endless
60. 3 6 8 8 11 11: endless
61. 3 7 7 8 8 14: endless
62. 4 4 4 12 12 12: endless
63. 4 4 6 8 10 16: endless
64. 4 4 7 8 9 16: endless
65. 3 6 7 7 11 15: doomed
66. 3 6 7 8 10 15: doomed
67. 3 6 7 8 11 14: doomed
68. 3 6 8 8 9 15: endless
69. 3 6 8 8 10 14: doomed
70. 4 4 6 9 11 15: doomed
71. 4 4 7 8 11 15: doomed
72. 4 5 5 7 14 14: endless
73. 4 5 6 6 11 17: doomed
74. 4 5 6 7 9 18: endless
75. 4 5 6 7 10 17: doomed
76. 3 5 6 12 12 12: endless
77. 3 5 7 9 13 13: endless
78. 3 5 8 10 10 14: endless
79. 3 6 7 7 11 16: endless
80. 3 6 7 8 9 17: doomed
81. 3 6 7 8 10 16: endless
82. 3 6 7 8 11 15: endless
83. 4 4 5 11 11 15: endless
84. 4 5 6 6 11 18: endless
85. 3 4 11 11 11 11: endless
86. 3 5 7 8 14 14: endless
87. 3 5 7 11 11 14: endless
88. 3 5 7 11 12 13: doomed
89. 3 5 8 10 12 13: doomed
90. 3 5 8 11 11 13: doomed
91. 3 5 8 11 12 12: endless
92. 3 6 6 7 11 18: endless
93. 3 6 6 8 10 18: endless
94. 3 6 6 8 11 17: doomed
95. 3 6 7 8 9 18: endless
96. 4 4 5 8 15 15: endless
97. 2 10 10 10 10 10: endless
98. 4 4 4 8 16 16: endless
99. 4 4 5 11 14 14: doomed
100. 3 5 7 9 11 18: endless
101. 3 5 8 9 10 18: endless
102. 2 8 8 12 12 12: endless
103. 3 3 12 12 12 12: endless
104. 3 4 8 13 13 13: endless
105. 3 5 7 10 12 17: doomed
106. 3 5 8 9 12 17: doomed
107. 4 5 5 7 13 20: endless
108. 4 5 5 8 12 20: endless
109. 3 4 8 8 16 16: endless
110. 3 4 10 10 14 14: endless
111. 3 4 10 11 11 16: endless
112. 3 5 5 14 14 14: endless
113. 4 5 5 9 13 19: doomed
114. 2 6 12 12 12 12: endless
115. 4 5 5 6 18 18: endless
116. 3 4 10 12 13 15: doomed
117. 3 5 6 9 17 17: endless
118. 3 5 8 8 13 20: doomed
119. 2 8 8 8 16 16: endless
120. 2 8 10 10 14 14: endless
121. 3 5 5 9 18 18: endless
122. 3 5 7 7 18 18: endless
123. 3 3 9 9 18 18: endless
124. 3 3 9 15 15 15: endless
125. 3 4 6 16 16 16: endless
126. 2 8 10 10 12 20: endless
127. 3 4 9 12 15 20: doomed
128. 2 6 8 16 16 16: endless
129. 2 6 10 10 18 18: endless
130. 2 6 10 14 14 18: endless
131. 2 6 10 14 16 16: endless
132. 2 9 11 11 13 19: doomed
133. 3 3 6 18 18 18: endless
134. 2 7 11 15 15 17: doomed
135. 2 6 6 18 18 18: endless
136. 2 4 16 16 16 16: endless
137. 2 4 12 20 20 20: endless
Puzzles: 137
